// Counts of the versions and fields that clients use.
import json { Json }
import ./protocol { Answer, Request }
import ./rules { Rules }
import ./version { FieldName }

pub data Usage {
  since: Moment,
  versions: Map<Int, VersionUse> = Map(),
  unrecognized: Size = 0,  // Bad lines, and requests in versions that nothing is known of.
}

pub Usage is Json { is_saved = true }

pub data VersionUse {
  last_used: Moment,
  requests: Size = 0,
  refused: Size = 0,
  by_user: Map<Int, Size> = Map(),
  fields: Map<Text, FieldUse> = Map(),
}

pub data FieldUse { last_used: Moment, sent: Size = 0, returned: Size = 0, refused: Size = 0 }

// One request, as it's counted. It has none of the record's values.
pub data Visit {
  version: Int,
  is_served: Bool,
  user: Int?,
  sent: List<Text>,
  returned: List<Text>,
  is_refused: Bool,
  refused_field: Text?,
}

// Each of the numbers that the report shows for a version.
pub type Figure = requests | refusals | by_user(Int) | sent(Text) | returned(Text) | refused(Text)

spec fn VersionUse.figure(self, which: Figure) -> Int {
  match which {
    :requests => @requests
    :refusals => @refused
    :by_user(user) => @by_user.get(user) else 0
    :sent(field) => @fields.get(field)?.sent else 0
    :returned(field) => @fields.get(field)?.returned else 0
    :refused(field) => @fields.get(field)?.refused else 0
  }
}

spec fn Usage.figure(self, version: Int, which: Figure) -> Int {
  if @versions.get(version) is some(used) { used.figure(which) } else { 0 }
}

// What the visit adds to a figure of its version.
spec fn Visit.share_of(self, which: Figure) -> Int {
  match which {
    :requests => 1
    :refusals => if @is_refused { 1 } else { 0 }
    :by_user(user) => if @user == user { 1 } else { 0 }
    :sent(field) => @sent.count_of(field)
    :returned(field) => @returned.count_of(field)
    :refused(field) => if @refused_field == field { 1 } else { 0 }
  }
}

// Whether the visit counts once for each thing that its request and answer used, and for no other.
pub spec fn Visit.is_of(self, book: Rules, request: Request, answer: Answer, user: Int?) -> Bool {
  @version == request.version
    and @is_served == book.versions.has(request.version)
    and every which: Figure {
      @share_of(which) == if is_used(which, book, request, answer, user) { 1 } else { 0 }
    }
}

spec fn is_used(which: Figure, book: Rules, request: Request, answer: Answer, user: Int?) -> Bool {
  spoken = book.versions.get(request.version)
  match which {
    :requests => true
    :refusals => answer is :failed(:refused(_) | :unknown_version(_))
    :by_user(caller) => user == caller
    :sent(field) => request.action is :create(sent) | :update(sent, _)
      and sent.has(field)
      and spoken is some(known)
      and known.routes.has(FieldName.of(field))
    :returned(field) =>
      answer is :done(outcome) and outcome.record is some(seen) and seen.has(field)
    :refused(field) => answer is :failed(:refused(refusal))
      and refusal.field == field
      and spoken is some(known)
      and known.routes.has(FieldName.of(field))
  }
}

// Whether these counts are the earlier ones and one visit: its version's figures have grown by its
// share, and no others have changed.
pub spec fn Usage.adds(self, earlier: Usage, visit: Visit) -> Bool {
  is_known = visit.is_served or earlier.versions.has(visit.version)
  @unrecognized == earlier.unrecognized + (if is_known { 0 } else { 1 })
    and every version: Int, which: Figure {
      @figure(version, which) - earlier.figure(version, which)
        == if is_known and version == visit.version { visit.share_of(which) } else { 0 }
    }
}

// Names that the rules don't declare are left out, or a client could fill memory by inventing them.
pub fn Visit.of(book: Rules, request: Request, answer: Answer, user: Int?) -> Visit {
  claim result.is_of(book, request, answer, user)

  sent = match request.action {
    :create(fields) | :update(fields, _) => fields.keys()
    :get | :delete(_) => []
  }

  returned = if answer is :done(outcome) and outcome.record is some(fields) {
    fields.keys()
  } else {
    []
  }

  refused_field: Text? = if answer is :failed(:refused(refusal)) { refusal.field } else { none }
  Visit {
    version: request.version,
    is_served: book.versions.has(request.version),
    user,
    sent: sent.filter(field => book.declares(request.version, field)),
    returned,
    is_refused: answer is :failed(:refused(_) | :unknown_version(_)),
    refused_field: if refused_field is some(field) and book.declares(request.version, field) {
      field
    } else {
      none
    },
  }
}

// A version that's no longer served goes on being counted, to show who still calls it.
pub fn Usage.count(edit self, visit: Visit, now: Moment) {
  claim @adds(old self, visit)

  if not visit.is_served and not @versions.has(visit.version) {
    @unrecognized += 1
    return
  }

  @versions.get_or_insert(visit.version, VersionUse { last_used: now }).count(visit, now)
}

fn VersionUse.count(edit self, visit: Visit, now: Moment) {
  claim every which: Figure {
    @figure(which) == (old self).figure(which) + visit.share_of(which)
  }

  @last_used = now
  @requests += 1
  if visit.is_refused { @refused += 1 }
  if visit.user is some(user) { @by_user.get_or_insert(user, 0) += 1 }
  for at, field in visit.sent {
    invariant every which: Figure {
      @figure(which)
        == (old self).figure(which) + match which {
          :sent(name) => visit.sent[..at].count_of(name)
          :returned(_) | :refused(_) => 0
          else => visit.share_of(which)
        }
    }

    @count_field(field, now, counts => counts.sent += 1)
  }

  for at, field in visit.returned {
    invariant every which: Figure {
      @figure(which)
        == (old self).figure(which) + match which {
          :returned(name) => visit.returned[..at].count_of(name)
          :refused(_) => 0
          else => visit.share_of(which)
        }
    }

    @count_field(field, now, counts => counts.returned += 1)
  }

  if visit.refused_field is some(field) { @count_field(field, now, counts => counts.refused += 1) }
}

fn VersionUse.count_field(edit self, field: Str, now: Moment, count: fn(edit FieldUse)) {
  edit counts = @fields.get_or_insert(field, FieldUse { last_used: now })
  counts.last_used = now
  count(edit counts)
}
