stet 55 sha384:26ddffcae810c9e652173bd82c143449b901fbec22662ef3d37be99e9c436ea6b13803723d2f2c6d0cbd96cded67af8a

// All that this program may access. If its code needs more, stet check says what to add.
limits src/main.stet
  may read args
  may edit $--state
  may connect to $SMTP
  only src/mailing/ may use network
  only src/storing/ may use files except files.read
  // The layers don't call each other. They share the types in src/cfm, and main joins them.
  only src/main, src/parsing/ may use src/parsing/
  only src/main, src/machine/ may use src/machine/
  only src/main, src/mailing/ may use src/mailing/
  only src/main, src/storing/ may use src/storing/

folder src/cfm restricted
folder src/parsing restricted
folder src/machine restricted
folder src/storing trusted
folder src/mailing trusted
