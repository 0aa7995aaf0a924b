# Donated Food, Steady Diets

An HTTP service on Postgres that assigns an animal shelter's donated food, so that each animal stays
on one food, with enough left for a gradual change.
