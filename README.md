# parcels

A Stet package that splits, merges and adjusts the parcels of one land map on several threads at once.
