// Uploads the report and the CSV as one multipart post.
import json
import multipart
import uuid
import web
import ./config { Patience }
import ./report { Documents }

pub fn upload(site: web.Site, patience: Patience, documents: Documents) {
  date = "{documents.report.date}"
  form = multipart.encode([
    :field("date", date),
    :file("report", "report-{date}.json", "application/json", json.encode(documents.report)),
    :file("intervals", "intervals-{date}.csv", "text/csv", documents.intervals_csv),
  ])

  // The key lets the server drop a retry whose first reply was lost. A later run gets a new one,
  // since it may have readings that this one lacked.
  key = "{uuid.v4(Random.bytes(16))}"
  post = web.Request {
    method: "POST",
    headers: [("idempotency-key", key)],
    body: :bytes(form.content_type, form.body),
  }

  _ = web.Client { site, timeout: patience.timeout, retry: patience.retry() }.request("/", post)
}
