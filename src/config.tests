import ./helpers { gateway_at }

fn check_pair(first: Url, second: Url) { check_gateways([gateway_at(first), gateway_at(second)]) }

test "two gateways can't be at one address, however it's spelled" {
  expect check_pair("http://sub/data", "http://sub/data/") fails Mistake { .. }
  expect check_pair("http://sub/data", "http://SUB/data") fails Mistake { .. }
  expect check_pair("http://sub/data", "http://sub/%64ata") fails Mistake { .. }
  expect check_pair("http://sub/data", "http://sub/data?a=1") fails Mistake { .. }
  expect check_pair("http://sub", "http://sub:80") fails Mistake { .. }
  expect check_pair("https://sub", "https://sub:443/") fails Mistake { .. }
}

test "two gateways may share a host, at different ports or paths" {
  expect check_pair("http://sub", "http://sub:81") succeeds
  expect check_pair("http://sub/a", "http://sub/b") succeeds
  expect check_pair("http://sub/a", "http://sub/A") succeeds
}
