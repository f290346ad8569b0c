# Notes

## Open questions about the spec
1. **What does the registry speak?** SPEC.md names no protocol. Both sockets are taken to carry one
   JSON object on each line, with `get`, `create`, `update` and `delete` on one kind of record.
2. **Can the service make a write conditional?** It is taken to give each record a revision that is
   never used again for that key, and to reject an update that names another. Without that, no relay
   could keep a newer field that someone changes between its read and its write.
3. **May an old client delete a record that has newer fields?** It may. The spec protects them from
   updates, and a delete means the whole record in every version.
4. **Does the service decide by who is calling?** It sees only the daemon's user, so everyone who
   may open the old socket gets that user's rights.

## Rules that must always hold
1. My update never erases or changes a field that my version can't see, even if someone else
   changes that field at the same moment.
2. What I write means the same to the new service: it reads back to me as I wrote it.
3. If a value has no faithful translation, I'm told which field, and nothing is written.
4. My request and its reply are translated by the same rules, even across a reload.
5. A reload never drops my connection, and a bad rules file never replaces a good one.
6. I'm never told that a write failed when it may have been made.
7. The report counts each request under the version and the fields that it really used.
