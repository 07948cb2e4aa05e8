#!/bin/sh
# Chromium, with its network service inside the browser's process.
# As a process of its own it outlives the browser, and saves a file in the profile while that's being removed.
exec chromium --enable-features=NetworkServiceInProcess2 "$@"
