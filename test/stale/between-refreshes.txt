22:43 publish lough ni science 3 Algae returns to Lough Neagh
