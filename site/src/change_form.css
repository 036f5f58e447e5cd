form { max-width: none }
output { font-weight: 600 }
