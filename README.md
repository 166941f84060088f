# Dancing Bottle Divers

A simulated tank of little floating divers, all choreographed by one pressure piston.

    stet build
    tmp/main shows/harbour.show
