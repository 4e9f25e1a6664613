#!/usr/bin/env python3
"""Starts the built server with the settings that README.md shows, and signs in with them."""
import pathlib, re, tempfile
from server import Client, serving

readme = (pathlib.Path(__file__).parent.parent / "README.md").read_text(encoding="utf-8")
[command] = re.findall(r"^    (.*) tmp/main$", readme, re.MULTILINE)
settings = dict(word.split("=") for word in command.split())

with tempfile.TemporaryDirectory() as folder, serving(folder, settings):
    admin = Client()
    admin.call("account/sign_in", email=settings["ADMIN_EMAIL"], password=settings["ADMIN_PASSWORD"])
    assert admin.call("account/me")["may_host"]
