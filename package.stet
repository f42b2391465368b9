stet 55 sha384:26ddffcae810c9e652173bd82c143449b901fbec22662ef3d37be99e9c436ea6b13803723d2f2c6d0cbd96cded67af8a

// The real folder may be the one that the document is in, which only `anything` can cover. The only
// file that can be written is the document.
limits src/main.stet
  may read anything
  may edit $1
  only src/main may use files except files.read
