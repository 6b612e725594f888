#!/bin/sh
# Tests run as native code, but players get their cases from the page's JavaScript. So check the
# thousand cases' fingerprints there too.
exec stet test --js site/src/rules/setter.tests --only 'all thousand cases stay as they were published'
