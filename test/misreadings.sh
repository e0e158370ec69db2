#!/bin/sh
# Tries many more misread ears than district.py does by itself, on a district that's much smaller.
exec python3 "$(dirname "$0")/district.py" 250 2 20 20
