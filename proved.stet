// Has `stet prove` show that no index, sum or other guard in the package can fail. No importer
// reaches this file. In one that they do, this line would have `stet add` spend a minute proving
// the package's claims again.

must only panic explicitly

import ./smallprint
