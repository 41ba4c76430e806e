#!/usr/bin/env python3
"""The browser is asked to keep the site's storage once, at the first pour.

No claim can name the browser's own `persist`, and no page test can hear it. So this opens the built
site in Chromium, and counts the calls there.
"""
import sys
import time

import chromium

COUNT_REQUESTS = """
  window.requests = 0
  const persist = StorageManager.prototype.persist
  StorageManager.prototype.persist = function () { requests += 1; return persist.call(this) }
"""


def expect_requests(tab, count, when):
    time.sleep(1)  # A request that shouldn't be made gets time to show itself.
    found = tab.evaluate("requests")
    if found != count:
        sys.exit(f"The browser had {found} requests {when}, and should have had {count}.")


def main():
    address = chromium.serve_site()
    with chromium.new_tab() as tab:
        tab.visit(address, COUNT_REQUESTS)
        tab.click("Real time")
        expect_requests(tab, 0, "before the pour")
        tab.click("Pour 50 ml")
        tab.wait_until("document.querySelector('#water').innerText == '50 of 250 ml'")
        expect_requests(tab, 1, "after the pour")


main()
