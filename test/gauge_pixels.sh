#!/bin/sh
# Runs the tests that read the lean gauge from screenshots, which a plain `stet test` leaves out.
exec stet test --thorough --browser --scripts site/src/tests/gauge_pixels.tests
