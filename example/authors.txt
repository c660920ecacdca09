Nair
Young, T.
