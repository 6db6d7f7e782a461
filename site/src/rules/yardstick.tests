import ./fixtures { dancer, ring_of }

test "ducks are measured against the furthest settled pond on the other side" {
  ponds = ring_of(["", "ssss sssw", "bbbb bbbb", "bbbb bbbb"])
  expect far_tip(ponds, :alder_tarn) == :reed_marsh and far_tip(ponds, :west_end) == :home
  expect far_tip(ponds, :home) is none
  expect distance_to(ponds, :reed_marsh, dancer(9, "wwww")) == 3
}
