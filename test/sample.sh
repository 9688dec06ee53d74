#!/bin/sh
# Runs the invented sample against the built server.
set -e
export ELDER_TOKEN=an-invented-token-for-this-test
"$PROGRAM" 2> server.log &
server=$!
trap 'kill $server' EXIT
curl --silent --fail --retry 60 --retry-delay 1 --retry-all-errors "$URL/healthz" > /dev/null

python3 "$(dirname "$0")/../samples/lanterns.py" > printed
diff - printed <<'END'
Moss sees: Folding
Moss's line: Moss <- Wren <- Elder <- Alder
The skill Closing knot depends on Elder
The variation Double loop depends on Elder
The variation Pleated depends on Wren
Moss should ask: Wren
While Wren is away: Elder
END
