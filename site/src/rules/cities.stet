// The cities of the map. `x` runs east and `y` runs south, both in kilometers.
pub table City | title: Str | x: Int | y: Int {
  alder        | "Alder"    | 110    | 380
  brae         | "Brae"     | 330    | 160
  corra        | "Corra"    | 630    | 230
  dunlin       | "Dunlin"   | 910    | 120
  esker        | "Esker"    | 1170   | 330
  farrow       | "Farrow"   | 920    | 440
  gannet       | "Gannet"   | 1150   | 650
  halden       | "Halden"   | 840    | 750
  ivel         | "Ivel"     | 530    | 810
  juniper      | "Juniper"  | 250    | 660
  kestrel      | "Kestrel"  | 400    | 440
  larkin       | "Larkin"   | 650    | 540
  marlow       | "Marlow"   | 80     | 850
  norrin       | "Norrin"   | 1210   | 80
  osprey       | "Osprey"   | 80     | 100
  petrel       | "Petrel"   | 1080   | 880
}
