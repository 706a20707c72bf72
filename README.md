# Shadow Tag at Dusk
Play tag in a lamplit square where only shadows can be caught. It needs a terminal of at least 80 by 24.

    stet build && tmp/main
