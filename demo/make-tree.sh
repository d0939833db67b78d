#!/bin/sh
# Makes a practice tree that can reveal every mistake, in a new folder: make-tree.sh FOLDER
set -e
mkdir -- "${1:?name a new folder}"
cd -P -- "$1"

mkdir -p home/ana/work home/ana/logs srv/releases/v1 srv/releases/v2 srv/releases/logs srv/logs etc
touch home/ana/notes home/ana/work/notes srv/notes srv/releases/notes etc/app.conf
touch srv/releases/v1/run srv/releases/v2/run

ln -s releases/v2 srv/current
ln -s releases/v0 srv/previous
ln -s ../logs srv/releases/v2/logs
ln -s ../notes srv/releases/readme
ln -s "$PWD/etc/app.conf" srv/releases/v2/config
ln -s ../../srv/current home/ana/app
ln -s "$PWD/srv/releases/v1" home/ana/stable
ln -s ../notes home/ana/work/todo
ln -s notes home/ana/memo
ln -s pong etc/ping
ln -s ping etc/pong
