# Inside the Tested Envelope

A UDP server that interpolates between scattered tire test measurements, and refuses to invent values
beyond the tested region.
