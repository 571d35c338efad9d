# Mast Heights for Hill Schools

Finds the cheapest mast heights for a network of radio links across hills.
