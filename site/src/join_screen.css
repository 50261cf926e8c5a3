/* It has a household's name in it. */
button { height: auto; white-space: normal }
