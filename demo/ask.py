#!/usr/bin/env python3
"""Sends one request, and prints the reply: ask.py SOCKET JSON"""
import socket
import sys

with socket.socket(socket.AF_UNIX) as connection:
    connection.connect(sys.argv[1])
    connection.sendall(sys.argv[2].encode() + b"\n")
    print(connection.makefile(encoding="utf-8").readline(), end="")
