# Scouting the Hop Yard

A terminal trainer in which a crop scout walks the rows of a hop yard against a time allowance.

    stet build
    tmp/main
