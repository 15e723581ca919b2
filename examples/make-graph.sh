#!/bin/sh
# Prints a made-up graph of about COUNT steps. Most cost 20 to 200 nanoseconds.
#
# usage: make-graph.sh SHAPE COUNT
#   assets  meshes and textures, each a little pipeline, packed into archives and levels
#   layers  a thousand steps to a layer, each needing up to three at random from the layer before
#   grid    each cell needs the cells above it and to its left
#   tangle  each step needs up to four at random from all the steps before it
#   tree    a binary tree, whose leaves come first
#   chain   each step needs the one before it
#   fan     every step needs the first, and the last needs them all
set -eu

awk -v shape="$1" -v count="$2" '
# Our own generator, so that every awk prints the same graph.
function below(n) { seed = seed * 48271 % 2147483647; return seed % n }
function step(name, needs) { print name, 20 + below(181) needs; made++ }

function asset(a,   parts, p, all) {
  step("load." a, " settings." below(16))
  step("decode." a, " load." a)
  parts = 2 + below(5)
  for (p = 0; p < parts; p++) {
    step("lod" p "." a, " decode." a)
    step("zip" p "." a, " lod" p "." a)
    all = all " zip" p "." a
  }
  # A third of the assets refer to a common one, as a mesh does to its material.
  if (a > 500 && below(3) == 0) all = all " link." below(500)
  step("link." a, all)
}

function assets(   i, a, pack, packs, level, levels) {
  print "scan", 50000; made++
  for (i = 0; i < 16; i++) step("settings." i, " scan")
  for (a = 1; made < count; a++) {
    asset(a - 1)
    pack = pack " link." (a - 1)
    if (a % 40 == 0) { step("pack." a, pack); packs = packs " pack." a; pack = "" }
    if (a % 2000 == 0) { step("level." a, packs); levels = levels " level." a; packs = "" }
  }
  print "manifest", 50000 levels packs pack
}

function needs_of(i,   needs, k) {
  if (shape == "layers" && i >= 1000)
    for (k = below(3); k >= 0; k--) needs = needs " s" (i - i % 1000 - 1000 + below(1000))
  if (shape == "grid" && i % side > 0) needs = " s" (i - 1)
  if (shape == "grid" && i >= side) needs = needs " s" (i - side)
  if (shape == "tangle" && i > 0) for (k = below(4); k >= 0; k--) needs = needs " s" below(i)
  if (shape == "tree")
    for (k = 2 * i - count - 1; k <= 2 * i - count; k++) if (k >= 0) needs = needs " s" k
  if (shape == "chain" && i > 0) needs = " s" (i - 1)
  if (shape == "fan" && i > 0) needs = " s0"
  return needs
}

BEGIN {
  seed = 1
  side = int(sqrt(count))
  if (shape == "assets") { assets(); exit }
  if (shape !~ /^(layers|grid|tangle|tree|chain|fan)$/) { print "unknown shape" > "/dev/stderr"; exit 2 }
  for (i = 0; i < count; i++) step("s" i, needs_of(i))
  if (shape == "fan") { printf "last 100"; for (i = 0; i < count; i++) printf " s%d", i; print "" }
}'
