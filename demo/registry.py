#!/usr/bin/env python3
"""A stand-in for the upgraded service, with its records in memory: registry.py SOCKET [VERSION]"""
import asyncio
import itertools
import json
import sys

VERSION = int(sys.argv[2]) if len(sys.argv) > 2 else 3
rows = {}
revisions = itertools.count(1)


def carry_out(request):
    op, key = request["op"], request["key"]
    if request["version"] != VERSION:
        return {"ok": False, "error": "wrong_version"}
    if op == "create" and key in rows:
        return {"ok": False, "error": "exists"}
    if op != "create" and key not in rows:
        return {"ok": False, "error": "not_found"}
    if "revision" in request and request["revision"] != rows[key]["revision"]:
        return {"ok": False, "error": "conflict"}
    if op == "delete":
        del rows[key]
    elif op != "get":
        rows[key] = {"revision": next(revisions), "record": request["record"]}
    return {"ok": True, "version": VERSION, **rows.get(key, {})}


async def talk(reader, writer):
    while line := await reader.readline():
        reply = json.dumps(carry_out(json.loads(line)), ensure_ascii=False, separators=(",", ":"))
        writer.write(reply.encode() + b"\n")
        await writer.drain()
    writer.close()


async def main(path):
    server = await asyncio.start_unix_server(talk, path, limit=8 << 20, backlog=4096)
    print("listening on", path, flush=True)
    await server.serve_forever()


asyncio.run(main(sys.argv[1]))
