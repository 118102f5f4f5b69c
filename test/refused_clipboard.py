#!/usr/bin/env python3
"""Copies a result in Chromium when the clipboard is refused, which a page test can't arrange."""
import os
import sys

sys.dont_write_bytecode = True
from chromium import open_site

COPY_RESULT = """
  button("Copy result").click();
  while (!all(".toast").length) await frame();
  return texts(".toast > :not(button)").join("");
"""


def main():
    with open_site(os.environ["SITE"]) as (tab, site):
        tab.leave_saved(site, {"hatchling-1": {"words": ["bleaker", "breakfast"]}})
        tab.visit(f"{site}/")
        tab.call("Browser.setPermission", permission={"name": "clipboard-write"}, setting="denied")
        notice = tab.run_in_game(COPY_RESULT)
        assert notice == "This browser wouldn't copy it.", notice


if __name__ == "__main__":
    main()
