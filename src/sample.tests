import ./plain/image as plain_image

test "a synthetic image is valid, and has as many symbols as were asked for" {
  count = each(1, 2, 450)
  expect plain_image.decode(synthetic(count)).symbols.size == count
}
