# The trucks and rig lines that the station's cases share.

# Five-axle semis, with tandems on the drives and the trailer.
legal_semi="12000 200 15000 52 15000 400 16000 48 16000"
tail_heavy="12000 200 15000 52 15000 400 18000 48 17000" # Its trailer's tandem is 1,000 lb over.
over_gross="12000 200 17000 52 17000 400 18000 48 18000" # That tandem and the whole truck are 2,000 lb over.

tractor=tractor=3/19000
rig="$tractor slider=6/8/8 fifth=2/6/6"
tail_pieces="piece=1500/540 piece=1500/540 piece=1500/492"

# Prints a truck of $1 axles, $2 inches apart, with $3 pounds on each.
even_truck() { echo "$3" $(for axle in $(seq 2 "$1"); do echo "$2 $3"; done); }
