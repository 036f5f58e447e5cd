output { font-weight: 600 }
