fn gateways_at(first: Url, second: Url) -> List<Gateway> {
  [
    Gateway { name: "north", site: web.site(first), time_between_requests: 1s, meter_ids: Set() },
    Gateway { name: "south", site: web.site(second), time_between_requests: 1s, meter_ids: Set() },
  ]
}

test "two gateways can't be at one address, however it's spelled" {
  expect check_gateways(gateways_at("http://sub/data", "http://sub/data/")) fails Mistake { .. }
  expect check_gateways(gateways_at("http://sub/data", "http://SUB/data")) fails Mistake { .. }
  expect check_gateways(gateways_at("http://sub/data", "http://sub/%64ata")) fails Mistake { .. }
  expect check_gateways(gateways_at("http://sub/data", "http://sub/data?a=1")) fails Mistake { .. }
  expect check_gateways(gateways_at("http://sub", "http://sub:80")) fails Mistake { .. }
  expect check_gateways(gateways_at("https://sub", "https://sub:443/")) fails Mistake { .. }
}

test "two gateways may share a host, at different ports or paths" {
  expect check_gateways(gateways_at("http://sub", "http://sub:81")) succeeds
  expect check_gateways(gateways_at("http://sub/a", "http://sub/b")) succeeds
  expect check_gateways(gateways_at("http://sub/a", "http://sub/A")) succeeds
}
