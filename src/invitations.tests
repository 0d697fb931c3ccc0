// Managers invite, remove and restore people in a generated order, on the server and in a plain
// model. A link works just if it's the newest, and its sender has been a manager ever since.
import server/scenarios
import ./helpers/accounts { accept, id_of, invitation_code, invited, signed_in }
import ./helpers/server { restart }
import ./main { play }
import ./people
import ./roles { Role }

type Who = admin | max | cy | di

data Link { sender: Who, code: Text }

// Someone who hasn't accepted has a `link`.
data Account { role: Role, is_disabled: Bool = false, link: Link? = none }

fn Account.can_manage(self) -> Bool { @role is :manager and not @is_disabled and @link is none }

data Model { accounts: Map<Who, Account>, dead_codes: List<Text> = [] }

fn Model.managers(self) -> List<Who> {
  Who.all.filter(who => @accounts.get(who)?.can_manage() == true)
}

fn Model.end_link(edit self, who: Who) {
  link = copy @accounts.get(who)?.link else return
  @dead_codes.push(link.code)
  _ = @accounts.swap_remove(who)
}

fn Model.end_links_of_former_managers(edit self) {
  for who in Who.all {
    sender = @accounts.get(who)?.link?.sender else continue
    if not @managers().has(sender) { @end_link(who) }
  }
}

// A `Turn` picks one of those who are managers at the time.
type Turn = Int where 0 <= it <= 2
type Act = invite(Role) | withdraw | set_role(Role) | disable | enable
type Step = act(by: Turn, Act, on: Who) | accept(Who) | restart
type Steps = List<Step> where it.size <= 12

// Skips what the server would refuse for another reason.
fn act(edit model: Model, turn: Turn, action: Act, on: Who) {
  others = model.managers().filter(who => who != on)
  if others.is_empty() { return }
  by = others[turn % others.size]
  (manager, found) = (signed_in(by.name), copy model.accounts.get(on))
  if action is :invite(role) {
    if found is some(taken) and (taken.link is none or taken.is_disabled) { return }
    model.end_link(on)
    link = Link { sender: by, code: invitation_code(manager, on.name, role) }
    model.accounts[on] = Account { role, link }
    return
  }

  account = found else return
  id = id_of(manager, on.name)
  match action {
    :set_role(role) => {
      manager.send(Server.people.set_role(id, role))
      model.accounts[on] = Account { ..account, role }
    }
    :disable | :enable => {
      manager.send(Server.people.set_disabled(id, action is :disable))
      model.accounts[on] = Account { ..account, is_disabled: action is :disable }

      // Disabling someone ends their link too, but leaves them listed.
      if action is :disable and account.link is some(link) { model.dead_codes.push(link.code) }
    }
    else => if account.link is not none {
      manager.send(Server.people.withdraw(id))
      model.end_link(on)
    }
  }
}

fn use_link(edit model: Model, who: Who) {
  account = copy model.accounts.get(who) else return
  link = account.link else return
  if model.dead_codes.has(link.code) { return }
  accept(link.code)
  model.accounts[who] = Account { ..account, link: none }
}

fn take_step(edit model: Model, step: Step) {
  match step {
    :act(by, action, on) => act(edit model, by, action, on)
    :accept(who) => use_link(edit model, who)
    :restart => restart()
  }

  model.end_links_of_former_managers()
}

fn expect_to_agree(model: Model) {
  manager = model.managers().first() else panic("a manager is always left")
  listed = signed_in(manager.name).send(Server.people.list())
  expect listed.map(person => (copy person.email, person.is_invited)).sorted()
    == model.accounts.map((who, it) => ("{who.name}@example.com", it.link is not none)).sorted()
}

test "a link works just while its sender has stayed a manager" (
  steps: Steps,
  leaver: Who,
  new_role: Role?,
) with scenarios {
  set_time_limit(2m)
  play(() => {
    _ = invited("max", :manager)
    var model = Model {
      accounts: Map.of([Who.admin, Who.max], who => (who, Account { role: :manager })),
    }

    // Each manager begins with an invitation to lose, and someone's account is changed last.
    opening: List<Step> = [
      :act(by: 1, :invite(:manager), on: :cy),
      :act(by: 0, :invite(:technician), on: :di),
    ]
    closing: Step =
      :act(by: 0, if new_role is some(role) { :set_role(role) } else { :disable }, on: leaver)
    for step in opening + steps + [closing] {
      take_step(edit model, step)
      expect_to_agree(model)
    }

    for code in model.dead_codes { expect accept(code) fails e and e.kind is :invalid }
    for who in Who.all { use_link(edit model, who) }
    expect_to_agree(model)
  })
}
