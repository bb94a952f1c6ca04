# The Bag of All Bags

A card game where bags collect things by written labels, served over TCP to any line-by-line client.
