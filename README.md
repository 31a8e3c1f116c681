# rackplan

Chooses where equipment goes in a few racks, draws the cable runs, and lists the stock cables to pack.
