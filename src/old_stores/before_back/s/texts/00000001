The child