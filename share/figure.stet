// The stick figures that illustrate poses. Each is drawn in a square of 48, on a floor at 44.

pub table Figure | label: Str       | head_x: Int | head_y: Int | body: Literal {
  seated         | "Seated"         | 24          | 17          | "M24 23v15l-12 2 14 4m-2-6 12 2-14 4m2-19-7 7-4 4m11-11 7 7 4 4"
  standing       | "Standing"       | 24          | 7           | "M24 13v14l-2 17m2-17 2 17m-2-30-5 7-1 7m6-14 5 7 1 7"
  reach          | "Reaching up"    | 24          | 11          | "M24 17v12l-2 15m2-15 2 15m-2-25-7-6V3m7 16 7-6V3"
  fold           | "Standing fold"  | 28          | 38          | "M18 44V22q10-2 10 10m0-2 8 6v8"
  chair          | "Chair"          | 25          | 12          | "M20 44l7-8-11-5 7-13 14-3 4-8"
  tree           | "Tree"           | 24          | 12          | "M24 18v26m0-16 10 4-9 3m-1-16-8-8 8-8 8 8z"
  lunge          | "Low lunge"      | 22          | 16          | "M6 44h10l8-7 11-4-1 11m-10-7-1-15 7-7-1-9"
  warrior_one    | "Warrior I"      | 22          | 13          | "M23 19v12l11 2v11M23 31 8 44m15-24 7-7V3"
  warrior_two    | "Warrior II"     | 23          | 13          | "M23 19v12l11 2v11M23 31 8 44m0-24h31"
  warrior_three  | "Warrior III"    | 35          | 18          | "M21 44V24L3 22m18 2h24"
  triangle       | "Triangle"       | 39          | 22          | "M7 44l13-16 13 16M20 28l13-4m0-15v30"
  side_angle     | "Side angle"     | 38          | 24          | "M4 44l17-11h11v11M21 33l11-7 6 18m-6-18 3-10 8-6"
  half_moon      | "Half moon"      | 38          | 26          | "M20 44V25L3 21m17 4 12 1m0-15v32"
  squat          | "Squat"          | 24          | 19          | "M24 25v15l-12-8 4 12m8-4 12-8-4 12m-8-18-6 6h12z"
  crow           | "Arm balance"    | 40          | 31          | "M30 44l-2-8 6-8q-8-9-18-4l11 9-15-1"
  down_dog       | "Downward dog"   | 30          | 39          | "M5 44l16-22 12 11 11 11"
  plank          | "Plank"          | 40          | 27          | "M4 44l30-14v14"
  all_fours      | "All fours"      | 39          | 29          | "M4 44h11V32q9-9 18-1v13"
  child          | "Child"          | 34          | 37          | "M6 44h15L9 38q9-9 19-1l2 7h15"
  cobra          | "Cobra"          | 37          | 23          | "M3 44h19q11-1 13-15l2 15"
  camel          | "Camel"          | 13          | 17          | "M10 44h18l1-12q0-13-11-11l-5 20"
  bridge         | "Bridge"         | 6           | 40          | "M27 44H12l14-12 11-2 1 14"
  wheel          | "Wheel"          | 16          | 35          | "M7 44l3-14q12-18 23-4l6 6 1 12"
  pigeon         | "Pigeon"         | 29          | 19          | "M3 44l23-5 10 2-11 3m1-5 2-14 8 8 5 11"
  boat           | "Boat"           | 11          | 20          | "M14 26l9 18 19-20M15 28l16 1"
  seated_fold    | "Seated fold"    | 31          | 29          | "M43 44H10q2-13 15-11l16 6"
  twist          | "Seated twist"   | 19          | 18          | "M19 24v20h19m-19-1 10-10 3 10M19 26l-8 8-2 10m10-18 9 4 5-6"
  knees_in       | "Knees to chest" | 7           | 40          | "M13 43h17l-6-13 13 2M14 42l9-9"
  legs_up        | "Legs up"        | 9           | 40          | "M15 43h18V14h4"
  lying          | "Lying down"     | 6           | 40          | "M12 42h31l2-4M14 42l12 2"
}
