.ruled-out { border-style: dashed; background: none; box-shadow: none }
