#!/bin/sh
# Runs the tests that read the stars from screenshots, which a plain `stet test` leaves out.
exec stet test --thorough --browser --scripts site/src/tests/star_pixels.tests
