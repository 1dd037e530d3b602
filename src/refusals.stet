// Refusals whose replies list what's wrong.
import error
import json
import server/http
import ./faults
import ./safety { SafePlan }
import ./timing { Site, Timing }

pub fn unless_safe(timing: Timing, site: Site) -> SafePlan {
  safety.certify(timing, site) catch refused {
    body = json.object()
      .put("error", "The plan isn't safe.")
      .put("code", "unsafe_plan")
      .put("faults", faults.explain(refused.faults))
      .finish()
    fail error.with_attachment(error.new(422, code: "unsafe_plan"), "reply", body.into_bytes())
  }
}

pub fn not_ready(missing_intersection_ids: [Int]) -> error.Error {
  body = json.object()
    .put("error", "Some intersections have no staged version.")
    .put("code", "not_ready")
    .put("missing_intersection_ids", missing_intersection_ids)
    .finish()
  error.with_attachment(error.conflict(code: "not_ready"), "reply", body.into_bytes())
}

// Makes the response for every failure.
pub fn respond(request: http.Request, e: error.Error) -> http.Response {
  (_, body) = e.attachments().first() else return http.json_errors(request, e)
  http.json(e.status, body.utf8() else panic("it was attached as text"))
}
