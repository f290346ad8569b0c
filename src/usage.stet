// Counts of the versions and fields that clients use.
import json { Json }
import ./protocol { Answer, Request }
import ./rules { Rules }

pub data Usage {
  since: Moment,
  versions: Map<Int, VersionUse> = Map(),
  unrecognized: Size = 0,  // Bad lines, and requests in versions that nothing is known of.
}

pub Usage is Json { is_saved = true }

pub data VersionUse {
  last_used: Moment,
  requests: Size = 0,
  refused: Size = 0,
  by_user: Map<Int, Size> = Map(),
  fields: Map<Text, FieldUse> = Map(),
}

pub data FieldUse { last_used: Moment, sent: Size = 0, returned: Size = 0, refused: Size = 0 }

// One request, as it's counted. It has none of the record's values.
pub data Visit {
  version: Int,
  is_served: Bool,
  user: Int?,
  sent: List<Text>,
  returned: List<Text>,
  is_refused: Bool,
  refused_field: Text?,
}

// Names that the rules don't declare are left out, or a client could fill memory by inventing them.
pub fn Visit.of(book: Rules, request: Request, answer: Answer, user: Int?) -> Visit {
  sent = match request.action {
    :create(fields) | :update(fields, _) => fields.keys()
    :get | :delete(_) => []
  }

  returned = if answer is :done(outcome) and outcome.record is some(fields) {
    fields.keys()
  } else {
    []
  }

  refused_field: Text? = if answer is :failed(:refused(refusal)) { refusal.field } else { none }
  Visit {
    version: request.version,
    is_served: book.versions.has(request.version),
    user,
    sent: sent.filter(field => book.declares(request.version, field)),
    returned,
    is_refused: answer is :failed(:refused(_) | :unknown_version(_)),
    refused_field: if refused_field is some(field) and book.declares(request.version, field) {
      field
    } else {
      none
    },
  }
}

// A version that has been retired goes on being counted, to show who still calls it.
pub fn Usage.count(edit self, visit: Visit, now: Moment) {
  if not visit.is_served and not @versions.has(visit.version) {
    @unrecognized += 1
    return
  }

  edit used = @versions.get_or_insert(visit.version, VersionUse { last_used: now })
  used.last_used = now
  used.requests += 1
  if visit.is_refused { used.refused += 1 }
  if visit.user is some(user) { used.by_user.get_or_insert(user, 0) += 1 }
  for field in visit.sent { used.count_field(field, now, counts => counts.sent += 1) }
  for field in visit.returned { used.count_field(field, now, counts => counts.returned += 1) }
  if visit.refused_field is some(field) {
    used.count_field(field, now, counts => counts.refused += 1)
  }
}

fn VersionUse.count_field(edit self, field: Str, now: Moment, count: fn(edit FieldUse)) {
  edit counts = @fields.get_or_insert(field, FieldUse { last_used: now })
  counts.last_used = now
  count(edit counts)
}
