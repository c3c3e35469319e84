
914707283 11892 20 2 5446
