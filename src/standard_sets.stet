// Well-known sets of filters, which save typing when the cabinet is first stocked.
import ./state { Label }

pub type StandardSet = johnson | sloan | narrowband

pub fn labels(set: StandardSet) -> List<Label> {
  match set {
    :johnson => [
      Label { name: "U", center: 365.0, width: 66.0 },
      Label { name: "B", center: 445.0, width: 94.0 },
      Label { name: "V", center: 551.0, width: 88.0 },
      Label { name: "R", center: 658.0, width: 138.0 },
      Label { name: "I", center: 806.0, width: 149.0 },
    ]
    :sloan => [
      Label { name: "u′", center: 354.0, width: 57.0 },
      Label { name: "g′", center: 477.0, width: 138.0 },
      Label { name: "r′", center: 623.0, width: 137.0 },
      Label { name: "i′", center: 763.0, width: 153.0 },
      Label { name: "z′", center: 913.0, width: 95.0 },
    ]
    :narrowband => [
      Label { name: "Hβ", center: 486.1, width: 5.0 },
      Label { name: "O III", center: 500.7, width: 5.0 },
      Label { name: "Hα", center: 656.3, width: 5.0 },
      Label { name: "S II", center: 672.4, width: 5.0 },
    ]
  }
}
