# The limits on weights and spacings. test/readings.sh draws trucks on both sides of them.

weight_range="It has to be from 100 to 2147483647 pounds."
too_light="$weight_range Leave out an axle that's raised."
spacing_range="It has to be from 1 to 2400 inches, and weights and spacings alternate."

# A raised axle can't be given as the few pounds that a scale shows for it, which would raise the bridge limit.
expect_excess "18000 170 17000 52 17000" "axles 1-3 at 52000 lb, 2000 lb over the bridge limit of 50000 lb"
for pounds in 20 0 99; do
  expect_refusal "18000 120 $pounds 50 17000 52 17000" "weight of axle 2" "$too_light"
done
expect_refusal "12000 200 0" "weight of axle 2" "$too_light"
expect_legal "18000 120 100 50 17000 52 17000"

for pounds in 2147483648 99999999999999999999; do
  expect_refusal "12000 200 $pounds" "weight of axle 2" "$weight_range"
done

# A weight isn't taken for a spacing, even if that leaves the last axle with no weight.
for readings in "12000 17000 17000 20000 20000" "12000 17000 17000 20000" "12000 2401 15000" "12000 0 15000" \
  "12000 99999999999999999999 15000"; do
  expect_refusal "$readings" "spacing between axles 1 and 2" "$spacing_range"
done
expect_refusal "12000 200 17000 17000 400 20000 20000" "spacing between axles 2 and 3" "$spacing_range"
expect_legal "12000 2400 15000"
