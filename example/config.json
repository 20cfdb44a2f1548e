{
  "report_url": "http://127.0.0.1:8470/balances",
  "max_gap_intervals": 4,
  "loss_threshold_wh": 50,
  "gateways": [{"name": "north", "url": "http://127.0.0.1:8470/north"}],
  "feeders": [
    {
      "name": "elm",
      "head": {"gateway": "north", "id": "H1"},
      "downstream": [{"gateway": "north", "id": "M1"}, {"gateway": "north", "id": "M2"}]
    },
    {
      "name": "oak",
      "head": {"gateway": "north", "id": "H2"},
      "downstream": [{"gateway": "north", "id": "M3"}]
    }
  ]
}
