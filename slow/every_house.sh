#!/bin/sh
# Audits every chronicle that the game can tell: all 9999 houses, under every set of nudges. It
# takes about five minutes on four cores. Run it after any change to how a year is decided.
set -e
cd "$(dirname "$0")/.."
said=$(stet eval --for 60m site/src/rules/fate.tests 'audit_every_nudging(each(1..=9999)) > 0') || true
echo "$said"
case "$said" in
  *"=> true (all 9999 cases)"* | *"=> true (all 9,999 cases)"*) ;;
  *) exit 1 ;;
esac
