#!/bin/sh
# Runs the tests that read cooked food from screenshots, which a plain `stet test` leaves out.
exec stet test --thorough --browser --scripts site/src/tests/food_pixels.tests
