// What a visitor sees before they sign in.
import ../../src/cabinet { Details, Glass }
import ./sign_in { SignInForm }
import ./wheel { Wheel }

pub view Welcome() {
  <main class="welcome">
    <div class="dark stack">
      <Wheel slots={showpiece()} needed={["B", "V", "R"]}/>
      <h2>"Tonight's Filter Wheel"</h2>
      <p>"Each afternoon's swaps, planned around the nights to come."</p>
    </div>
    <div class="stack">
      <SignInForm/>
      <p class="legend">"If you need an account, ask the observatory's manager to invite you."</p>
    </div>
  </main>
}

// This is only a picture, since a visitor isn't told what's in the real wheel.
fn showpiece() -> List<Glass?> {
  bands = [
    Details { name: "U", center: 365.0, width: 66.0 },
    Details { name: "B", center: 445.0, width: 94.0 },
    Details { name: "V", center: 551.0, width: 88.0 },
    Details { name: "R", center: 658.0, width: 138.0 },
    Details { name: "I", center: 806.0, width: 149.0 },
  ]

  bands.map(details => some(Glass { id: details.name, details, fault: none }))
}
