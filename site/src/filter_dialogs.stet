// The dialogs that the cabinet opens.
import calls
import editing { Draft }
import widgets/dialog
import ../../src/cabinet { Details, Glass }
import ./layout { Buttons, Field }

pub view AddFilterDialog(on.close) {
  var draft = Draft<Details>.blank()

  <dialog.Dialog aria-label="Add a filter" on.close={on.close()}>
    <h2>"Add a filter"</h2>
    <form
      edits={edit @draft}
      key={1}
      on.submit={
        _ = await Server.cabinet.add(form)
        on.close()
      }
    >
      <FilterFields details={edit @draft}/>
      <Buttons label="Add" on.cancel={on.close()}/>
    </form>
  </dialog.Dialog>
}

pub view EditFilterDialog(glass: Glass, on.close) {
  var draft = Draft.of(glass.details)

  <dialog.Dialog aria-label="Edit filter" on.close={on.close()}>
    <h2>"Edit {glass.details.name}"</h2>
    <form
      edits={edit @draft}
      key={glass.id}
      on.submit={
        await Server.cabinet.update(glass.id, form)
        on.close()
      }
    >
      <FilterFields details={edit @draft}/>
      <Buttons label="Save" on.cancel={on.close()}/>
    </form>
  </dialog.Dialog>
}

view FilterFields(edit details: Draft<Details>) {
  <div class="pairs">
    <Field label="Name" value={edit @details.name} required autofocus autocomplete="off"/>
    <Field label="Shelf" value={edit @details.shelf} placeholder="Optional"/>
    <Field label="Center, in nm" inputmode="decimal" value={edit @details.center} required/>
    <Field label="Width, in nm" inputmode="decimal" value={edit @details.width} required/>
  </div>
}

pub view FaultDialog(glass: Glass, on.close) {
  live decision = calls.deciding_on(glass)

  <dialog.Dialog aria-label="Take out of service" on.close={on.close()}>
    <h2>"Take {glass.details.name} out of service"</h2>
    <form
      key={glass.id}
      on.submit={
        await Server.cabinet.take_out_of_service(@decision.seen, form)
        on.close()
      }
    >
      <p class="muted">"The plan won't load it, and each night that needs it will say why."</p>
      <Field label="What's wrong with it?" name="fault" required autofocus autocomplete="off"/>
      <Buttons label="Take it out of service" on.cancel={on.close()}/>
    </form>
  </dialog.Dialog>
}
