expect json.try_decode<Courtyard>(`{"unit":"meters","spacing":508}`)?.spacing == 508
expect json.try_decode<Courtyard>(`{"unit":"feet","spacing":508}`) is none
