folder  .           = Apache-2.0
library vendor/ring = BSD-2-Clause, BSD-3-Clause
library vendor/pad  = MIT
owner   Acme, Inc.
ignore  *.min.js
