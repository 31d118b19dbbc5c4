dig
fossil
fossils
volcano
