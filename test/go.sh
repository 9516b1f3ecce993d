#!/bin/sh
# Runs the Go package's own tests.
set -eu

cd "$(dirname "$0")/.."
go vet ./probe
go test -count=1 ./probe
