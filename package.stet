stet 55 sha384:26ddffcae810c9e652173bd82c143449b901fbec22662ef3d37be99e9c436ea6b13803723d2f2c6d0cbd96cded67af8a

// All that this program may access. If its code needs more, stet check says what to add.
// Reading isn't limited, since the runtime would look up the drop folder, which may hang, before it
// followed a link to the control file. The claims in src/main.stet say what's read.
limits src/main.stet
  may read anything
  may edit $--control, $--outbox, $--store
