#!/bin/sh
# Runs the tests that read screenshots, which a plain `stet test` leaves out.
exec stet test --thorough --browser --scripts site/src/pixels.tests
