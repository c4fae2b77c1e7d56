.console { display: grid; height: 100dvh }
main { display: grid; min-height: 0 }
