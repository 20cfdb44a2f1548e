// Uploads the report and the CSV as one multipart post.
import error
import json
import multipart
import uuid
import web
import ./config { Patience }
import ./report { Documents }

spec fn has_documents(parts: [multipart.Part], documents: Documents) -> Bool {
  [first, second, third] = parts else return false
  first is :field("date", date)
    and date == "{documents.report.date}"
    and second is :file("report", _, _, report)
    and json.spells(report, documents.report)
    and third is :file("intervals", _, _, intervals)
    and intervals == documents.intervals_csv
}

pub fn upload(site: web.Site, patience: Patience, documents: Documents) {
  // One call makes every attempt, so they share a key.
  claim web.Client.request.calls.size <= 1

  // It succeeds exactly when the server accepted the post, and wasn't seen to leave any of it
  // unread.
  claim succeeds == any web.Client.request(_, _, _) returned reply { not reply.upload_incomplete }

  // What's posted is a form of these documents, and it goes to this site.
  claim before web.Client.request(client, _, post) {
    client.site == site and post.method == "POST" and any multipart.encode(parts) returned form {
      has_documents(parts, documents)
        and post.body is :bytes(content_type, body)
        and content_type == form.content_type
        and body == form.body
    }
  }

  // Its key is made of random bytes that were drawn for this upload.
  claim before web.Client.request(_, _, post) {
    any Random.bytes(_) returned drawn {
      drawn.size >= 16
        and post.headers is [(name, key)]
        and name == "idempotency-key"
        and key == "{uuid.v4(drawn)}"
    }
  }

  date = "{documents.report.date}"
  form = multipart.encode([
    :field("date", date),
    :file("report", "report-{date}.json", "application/json", json.encode(documents.report)),
    :file("intervals", "intervals-{date}.csv", "text/csv", documents.intervals_csv),
  ])

  // The key lets the server drop a retry whose first reply was lost. A later run gets a new one,
  // since it may have readings that this one lacked.
  key = "{uuid.v4(Random.bytes(16))}"
  post = web.Request {
    method: "POST",
    headers: [("idempotency-key", key)],
    body: :bytes(form.content_type, form.body),
  }

  server = web.Client {
    site,
    timeout: patience.timeout,
    retry: patience.retry(),
    network: patience.network(),
  }

  reply = server.request("/", post)

  // The client takes any 2xx as success, even from a server that stopped reading.
  if reply.upload_incomplete {
    fail error.outcome_unknown("it answered without taking the whole report", :gone, :peer)
  }
}
