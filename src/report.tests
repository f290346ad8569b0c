test "each user's requests are listed apart, in order of id" {
  used = VersionUse {
    last_used: Moment.epoch(),
    requests: 1503,
    by_user: Map.of_pairs([(1001, 1), (7, 1500)]),
  }

  expect describe(used, []) == """
    1,503 requests, 0 refused, last at 1970-01-01T00:00:00Z
      uid 7: 1,500 requests
      uid 1001: 1 request
      field  sent  returned  refused  last used

    """
}
