Crossroads: a sedan hits the side of a hatchback

YES: a version fits with Sedan at 20 to 65 km/h at impact.
