@media screen {
  .app { display: flex; flex-direction: column; height: 100dvh; outline: none }
  main { flex: 1; min-height: 0 }
}
