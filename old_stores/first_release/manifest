cò'ßƒ6¡ À¸‡6M9‰Áºü¾2Ð=öF‚‡«üúóà"M%‚‡«üú5˜`"Š‚‡«üú$HÄª