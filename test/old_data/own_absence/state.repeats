бт}▒ив^^а┐K ,ищ┘╞Ь~╫┐┴S#├÷EQЕ