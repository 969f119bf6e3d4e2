test "equal values share the group of the first of them" {
  expect of_numbers([5.0, 1.0, 3.0, 3.0, 3.0]) == [8, 0, 2, 2, 2]
  expect of_numbers([0.0, -0.0, 0.0, -0.0]) == [0, 0, 0, 0]
}

test "angles start after their widest gap, wherever that is" {
  expect of_angles([10.0, 350.0, 0.0, -20.0, 740.0]) == [6, 2, 4, 0, 8]
  expect of_angles([190.0, 170.0, -180.0, 160.0, -160.0]) == [6, 2, 4, 0, 8]
}

test "whole turns make no difference, and tiny differences are kept" {
  expect of_angles([180.0, -180.0, 540.0, -900.0]) == [0, 0, 0, 0]
  expect of_angles([0.0, -0.0, 360.0, -720.0]) == [0, 0, 0, 0]
  expect of_angles([-1e-30, -2e-30, 0.0, 1e-30, -3e-30]) == [4, 2, 6, 8, 0]
}

test "of equally wide gaps, the one that ends first from -180 is taken" {
  expect of_angles([0.0, 90.0, 180.0, 270.0]) == [5, 7, 0, 2]
  expect of_angles([100.0, -50.0, 0.0, 160.0, -150.0]) == [4, 0, 2, 6, 8]
}
