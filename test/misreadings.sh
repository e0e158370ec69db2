#!/bin/sh
# Tries many more misread ears than district.py does by itself. The model judges every mark for each
# one, so the district is much smaller. It has a seed of its own, so that its marks are new ones.
exec python3 "$(dirname "$0")/district.py" --marks 250 --seed 2 --slips 20 --wrong-cuts 20
